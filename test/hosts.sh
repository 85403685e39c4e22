#!/bin/sh
# Builds the library, and tests it from C++. It runs in the package's folder.
set -eu

stet build --lib c hedge.stet -o dist/c

compile() {
  source=$1
  shift
  c++ -std=c++20 -O2 -Wall -Wextra -Werror "$@" -Idist/c -Ihosts/cpp "$source" dist/c/libhedge.a \
    -pthread -o "dist/$(basename "$source" .cpp)"
}

# Prints README.md's first block in a language.
readme_block() {
  awk -v start='```'"$1" 'inside && $0 == "```" { exit } inside; $0 == start { inside = 1 }' README.md
}

# The address sanitizer also fails the run if the wrapper leaks what the library gave it.
cc -O2 -fsanitize=address -c dist/c/hedge_rt.c -o dist/hedge_rt.o
compile hosts/cpp/keeper_test.cpp -fsanitize=address,undefined -fno-sanitize-recover=all dist/hedge_rt.o
dist/keeper_test

compile hosts/cpp/gateway.cpp
dist/gateway > dist/gateway.txt
diff -u hosts/cpp/gateway.txt dist/gateway.txt

readme_block cpp > dist/example.cpp
compile dist/example.cpp
dist/example > dist/example.txt
readme_block text | diff -u - dist/example.txt

compile hosts/cpp/load_test.cpp
dist/load_test
