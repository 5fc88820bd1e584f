# A script sources this from the package's top. It leaves the script in a new, empty program that
# has added the package. That's inside $scratch, which is removed when the script ends.
package=$PWD
scratch=$(mktemp -d)
trap 'rm -rf "$scratch"' EXIT

cd "$scratch"
stet new user tool empty
cd user
stet add "$package" local/bitgrid
rm -f src/main.tests
