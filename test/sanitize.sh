#!/bin/sh
# Runs the old C code on damaged files, with the compiler's checks for memory errors and overflow.
set -eu
project=$(dirname "$0")/..
sanitize='-fsanitize=address,undefined -fno-sanitize-recover=all'

echo 'int main(void) { return 0; }' > probe.c
if ! { cc $sanitize probe.c -o probe && ./probe; }; then
  echo "the C compiler's sanitizers don't work on this machine" > "$SKIP_FILE"
  exit 0
fi

cc -std=c11 -g -O1 -Wall -Wextra -Werror $sanitize -I"$project/legacy" \
  "$project"/legacy/*.c "$project/test/damage_legacy.c" -o damage_legacy
./damage_legacy
