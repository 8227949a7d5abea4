# The other scripts read this in, to write their large patterns. It isn't a test itself.

numbers() { seq "$@" | tr '\n' ' '; }

# Takes the number of sizes, one more line for the top of the file, and then each part's lines.
write_pattern() {
  printf 'gauge: 100\nsizes: %s\n%s\n' "$(numbers "$1")" "$2"
  shift 2
  for part in chest arm neck; do printf '%s\n' "[$part]" "$@"; done
}

# These two take a line for the top of the file, which may be empty, and then the lines that each
# part still needs, such as its repeat and its stitches.

# Twelve sizes with the widest bands. If every number is a count, each has 10,001 that fit.
hardest_sizes() {
  write_pattern 12 "$@" 'least ease: -50' 'most ease: 50' "body: $(numbers 989 1000)"
}

thousand_sizes() {
  write_pattern 1000 "$@" 'least ease: 0' 'most ease: 0.5' "body: $(numbers 1000)"
}
