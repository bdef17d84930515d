#!/bin/sh
# Builds the library for C, and runs its callers. It runs in the package's folder.
set -eu

stet build --lib c --freestanding headroom.stet -o dist/c
cc -O2 -ffreestanding -c dist/c/headroom_rt.c -o dist/c/headroom_rt.o

# Builds dist/NAME from hosts/c/NAME.c and any other files or flags.
build() {
  name=$1
  shift
  cc -O2 -Wall -Wextra -Werror -iquote dist/c "hosts/c/$name.c" "$@" \
    dist/c/headroom_rt.o dist/c/libheadroom.a -o "dist/$name"
}

build motor
dist/motor > dist/motor.txt
diff hosts/c/motor.txt dist/motor.txt

# README.md shows how that output begins.
sed -n '/^The output begins/,/^#/s/^    //p' README.md > dist/readme_motor.txt
head -n 4 dist/motor.txt | diff dist/readme_motor.txt -

build predictions hosts/c/kernel.c hosts/c/random.c
dist/predictions

build changes hosts/c/changes/*.c hosts/c/kernel.c hosts/c/random.c
dist/changes

build limits hosts/c/random.c
dist/limits

# Gathers what the header reports for each export's own frames, and what README.md's table allows it.
{
  echo "#define EXPORTS $(grep -c '^export fn' headroom.stet)"
  sed -n 's|^// TaskSet\.\([a-z_]*\) .* take about \([0-9]*\) bytes.*|#define own_stack_of_\1 \2|p' \
    dist/c/headroom.h
  sed -n '/^### How much stack/,/^$/p' README.md | grep '`' | tr -d '`,|' |
    awk '{ for (n = 1; n < NF; n++) print "#define stack_allowed_for_" $n, $NF }'
} > dist/c/stack_sizes.h

# A kernel has no loader to look a name up, on the caller's stack, in the middle of a call.
for flags in -O0 -Og -O1 -O2 -O3 -Os '-O0 -ffreestanding -fstack-protector-all -mno-red-zone'; do
  echo "The stack with $flags:"
  build stack hosts/c/random.c $flags -Wl,-z,now
  dist/stack
done

# Prints the C code under one of README.md's headings.
code_under() {
  sed -n "/^$1\$/,/^##/p" README.md | sed -n '/^```c$/,/^```$/p' | sed '/^```/d'
}

# README.md's example has to build as it's printed, and give the answer in its comment.
code_under '## Call it' > dist/readme.c
cc -O2 -Wall -Wextra -Werror -iquote dist/c dist/readme.c \
  dist/c/headroom_rt.o dist/c/libheadroom.a -o dist/readme
test "$(dist/readme)" = "450 ticks to spare"

code_under '### Trying new times for an admitted task' > dist/c/readme_trials.h
build trials hosts/c/random.c
dist/trials

# A kernel has no C library, so a new need of one would stop it from linking.
needs=$(nm -u dist/c/headroom_rt.o dist/c/libheadroom.a | awk '$1 == "U" { print $2 }')
test "$(echo "$needs" | grep -v '^headroom_' | sort -u)" = memmove

# README.md asks a kernel to allow SSE, and nothing wider.
objdump -d dist/c/libheadroom.a > dist/headroom.s
test "$(grep -c '%[yz]mm' dist/headroom.s)" = 0
