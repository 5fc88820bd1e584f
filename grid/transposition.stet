// Transposition, in square blocks of 64 words.

part of bitgrid

// Blocks are taken in square tiles of this many bits a side, which is a cache line. Taking them row
// by row would fetch each line of a large result eight times.
const tile_bits = 512

// Returns a grid whose rows are this one's columns, so that the bit at (x, y) goes to (y, x).
pub simd fn Grid.transposed(self) -> Grid {
  var turned = Grid.new(@height, @width)
  if @has_no_bits() { return turned }
  for tile_top in 0..@height by tile_bits {
    for tile_left in 0..@width by tile_bits {
      for top in tile_top..min(tile_top + tile_bits, @height) by word_bits {
        for left in tile_left..min(tile_left + tile_bits, @width) by word_bits {
          @transpose_block_into(edit turned, left, top)
        }
      }
    }
  }

  turned
}

inline fn Grid.transpose_block_into(self, edit turned: Grid, left: Size, top: Size) {
  // The rows past the grid's last stay clear, and become the result's padding.
  var block = [u64(0); word_bits]
  for i in 0..min(word_bits, @height - top) { block[i] = @strip(left / word_bits)[top + i] }
  transpose_block(edit block)
  for i in 0..min(word_bits, @width - left) { turned.strip(top / word_bits)[left + i] = block[i] }
}

inline fn transpose_block(edit block: [u64; word_bits]) {
  swap_corners<32>(edit block, 0x0000_0000_ffff_ffff)
  swap_corners<16>(edit block, 0x0000_ffff_0000_ffff)
  swap_corners<8>(edit block, 0x00ff_00ff_00ff_00ff)
  swap_corners<4>(edit block, 0x0f0f_0f0f_0f0f_0f0f)
  swap_corners<2>(edit block, 0x3333_3333_3333_3333)
  swap_corners<1>(edit block, 0x5555_5555_5555_5555)
}

// Cuts the block into squares of 2n bits a side, and swaps the top right and bottom left quarters
// of each. `left_halves` has the columns of the squares' left halves.
inline fn swap_corners<n>(edit block: [u64; word_bits], left_halves: u64) {
  for top in 0..word_bits by 2 * n {
    for i in top..top + n {
      difference = ((block[i] >> n) ^ block[i + n]) & left_halves
      block[i] ^= difference <<% n
      block[i + n] ^= difference
    }
  }
}
