#!/bin/sh
# Builds the library for Rust, and runs the caller's tests. It runs in the package's folder.
set -eu

stet build --lib rust crystal.stet -o dist/rust
cargo test --offline --quiet --manifest-path hosts/rust/Cargo.toml

# README.md shows the example as it is, and all that it prints.
readme_block() { sed -n "/^\`\`\`$1\$/,/^\`\`\`\$/p" README.md | sed '1d;$d'; }

readme_block rust | diff - hosts/rust/examples/fluorite.rs
cargo run --offline --quiet --manifest-path hosts/rust/Cargo.toml --example fluorite > dist/printed.txt
readme_block text | diff - dist/printed.txt
