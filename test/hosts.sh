#!/bin/sh
# Builds the library, and tests it from C++. It runs in the package's folder.
set -eu

stet build --lib c hedge.stet -o dist/c

compile() {
  name=$1
  shift
  c++ -std=c++20 -O2 -Wall -Wextra -Werror "$@" -Idist/c "hosts/cpp/$name.cpp" dist/c/libhedge.a \
    -pthread -o "dist/$name"
}

# The address sanitizer also fails the run if the wrapper leaks what the library gave it.
cc -O2 -fsanitize=address -c dist/c/hedge_rt.c -o dist/hedge_rt.o
compile keeper_test -fsanitize=address,undefined -fno-sanitize-recover=all dist/hedge_rt.o
dist/keeper_test

compile gateway
dist/gateway > dist/gateway.txt
diff -u hosts/cpp/gateway.txt dist/gateway.txt

compile load_test
dist/load_test
