# A script sources this to move from the package's folder into a new project that imports it.

package=$PWD
scratch=$(mktemp -d)
trap 'rm -rf "$scratch"' EXIT

stet new "$scratch/app" tool empty
cd "$scratch/app"
stet add "$package" local/codebook

# Expects the program that was last built to print these lines.
expect_output() {
  out/main > "$scratch/printed"
  printf '%s\n' "$@" | diff - "$scratch/printed"
}
