# A script sources this to begin in a new project that has added the package as a user would.
set -eu

package=$PWD
scratch=$(mktemp -d)
trap 'rm -rf "$scratch"' EXIT
cd "$scratch"
stet new user tool empty
cd user
stet add "$package" acme/funnel > ../added 2>&1 || { cat ../added; exit 1; }

# Prints the code block in this language that's under this heading of README.md.
readme_block() {
  awk -v opening='```'"$1" -v wanted="## $2" '
    /^## / { heading = $0 }
    /^```/ { inside = ($0 == opening && heading == wanted); next }
    inside { print; found = 1 }
    END { exit !found }
  ' "$package/README.md" || { echo "README.md has no $1 block under \"$2\"" >&2; exit 1; }
}

# Releases src/main.stet and runs it. It has to print the one argument, which may be several lines.
release_prints() {
  stet release > ../released 2>&1 || { cat -n src/main.stet; cat ../released; exit 1; }
  out/main > ../printed
  echo "$1" | diff - ../printed
}

# Releases the example under this heading of README.md. It has to print what's shown there.
release_example() {
  readme_block stet "$1" > src/main.stet
  shown=$(readme_block text "$1")
  release_prints "$shown"
}
