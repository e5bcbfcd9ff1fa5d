#!/bin/sh
# Builds the library as a crate, and runs the Rust tests and the example. It runs in the package's
# folder.
set -eu

stet build --lib rust orders.stet -o dist/rust
cargo test --offline --quiet --manifest-path hosts/rust/Cargo.toml --target-dir dist/target

# README's example has to be the one that's run, and to print what README says.
block() { sed -n "/^\`\`\`$1\$/,/^\`\`\`\$/p" README.md | sed '1d;$d'; }
block rust | diff - hosts/rust/examples/refund.rs
cargo run --offline --quiet --manifest-path hosts/rust/Cargo.toml --target-dir dist/target \
  --example refund > dist/example.txt
block text | diff - dist/example.txt
