#!/bin/sh
# Builds the library as a crate, and runs the Rust tests. It runs in the package's folder.
set -eu

stet build --lib rust orders.stet -o dist/rust
cargo test --offline --quiet --manifest-path hosts/rust/Cargo.toml --target-dir dist/target
