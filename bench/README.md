# Measurements
These times are from one core of an Intel Xeon server. ../README.md has the costs that a caller has to plan for.

## Jobs
bench/jobs has three callers' jobs. Build it with `stet build bench/jobs/main.stet -o tmp/jobs`, and run `tmp/jobs game 5`. Its times include the caller's own work.

| Job | With AVX-512 | With AVX2 | Peak memory |
|-|-:|-:|-:|
| `game`: a frame of 8,000 overlap tests | 390 µs | 440 µs | 2.8 MB |
| `display`: a frame of 2,400 glyphs, turned and written out | 40 µs | 60 µs | 0.5 MB |
| `map`: an update of 4,000 by 4,000 bits | 1.7 ms | 4.1 ms | 35 MB, or 18 if it calls `text()` |

## Single calls
bench/main.stet times single calls, here with AVX-512.

| Grid | 32 by 32 | 1,024 by 1,024 | 16,384 by 16,384 | 100,000 by 3 | 3 by 100,000 |
|-|-:|-:|-:|-:|-:|
| `draw`, unaligned | 21 ns | 4 µs | 4.5 ms | 12 µs | 24 µs |
| `touches`, with no contact | 13 ns | 4 µs | 2 ms | 5 µs | 24 µs |
| `count_in` | 9 ns | 3 µs | 2 ms | 1 µs | 11 µs |
| `transposed` | 30 ns | 5 µs | 7 ms | 30 µs | 33 µs |
| `grown` by a 3 by 3 square | 130 ns | 6 µs | 8 ms | 30 µs | 36 µs |

The words are stored in strips 64 columns wide, so that a vector holds eight rows of even a narrow sprite or glyph. But a grid of only a few rows leaves most of each vector unused, and one of only a few columns leaves most of each word unused. So 3 by 1,000,000 takes 8 MB, against 375 KB on its side. Growing it by a disc of radius 1,000 takes 0.4 s, against 10 ms.

## Regions
bench/regions/main.stet times the calls on regions, here on 4,000 by 4,000 bits and from the top left corner, as the best of six runs. The map's set bits are the free space around 3,000 scattered boxes, and the snake is one bit wide.

| Shape | Map | Snake | Noise, with corners | Checkerboard, with corners | Checkerboard, by sides |
|-|-:|-:|-:|-:|-:|
| A flood by hand, a bit at a time | 72 ms | 35 ms | | | |
| `flood` | 2 ms | 34 ms | 20 ms | 2 ms | 130 ns |
| `region_at` | 3.5 ms | 77 ms | 25 ms | 3.5 ms | 80 ns |
| `regions` | 3.5 ms | 55 ms | 26 ms | 3.5 ms | 245 ms |
| `reached_by` the top row | 4 ms | 57 ms | 25 ms | 4 ms | 1.2 ms |
| `without_specks` | 3.5 ms | 55 ms | 27 ms | 3.5 ms | 290 ms |
| `with_holes_filled` | 1.5 ms | 57 ms | 2 ms | 1.5 ms | 4.5 ms |

The memory that a flood adds was measured by hand, and is given here as a multiple of the grid's.

| Shape | Tall, and 64 to 192 wide | 4,000 by 4,000 | 500,000 by 128 |
|-|-:|-:|-:|
| Open space with one bit in 100 blocked | 0.2 | 0.1 | under 0.1 |
| Dense noise, or a comb with a tooth in every other row | up to 4 | 0.3 | under 0.1 |
| An upright snake with a barb in every third row | up to 22 | 0.5 | under 0.1 |
