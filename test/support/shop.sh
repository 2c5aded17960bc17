# A script sources this to begin in shop, a new project that has added the package as a user would.
set -eu

package=$PWD
scratch=$(mktemp -d)
trap 'rm -rf "$scratch"' EXIT
cd "$scratch"
stet new shop tool empty
cd shop
stet add "$package" acme/funnel > ../added 2>&1 || { cat ../added; exit 1; }

# Prints what's in one of the README's code blocks, given its language and its number among those.
readme_block() {
  awk -v opening='```'"$1" -v wanted="$2" \
    '/^```/ { inside = ($0 == opening && ++seen == wanted); next } inside' "$package/README.md"
}

# Releases src/main.stet and runs it. It has to print the one argument, which may be several lines.
release_prints() {
  stet release > ../released 2>&1 || { cat -n src/main.stet; cat ../released; exit 1; }
  out/main > ../printed
  echo "$1" | diff - ../printed
}
