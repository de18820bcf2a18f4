# What the scripts that release a caller share. They start in the package's folder.

package=$PWD
scratch=$(mktemp -d)
trap 'rm -rf "$scratch"' EXIT

# Proves and releases a new program with the main file on standard input, as a user would. Then it
# checks that the program prints the argument.
release_caller() (
  main=$(cat)
  cd "$(mktemp -d "$scratch/caller.XXXXXX")"
  stet new app tool >/dev/null
  cd app
  rm -r test src/*
  printf '%s\n' "$main" >src/main.stet
  stet add "$package" local/respace
  stet prove
  stet release
  out/main >printed
  printf '%s\n' "$1" | diff - printed
)
