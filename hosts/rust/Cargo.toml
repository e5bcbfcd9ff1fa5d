[package]
name = "shop"
version = "0.1.0"
edition = "2021"

[dependencies]
stet_orders = { path = "../../dist/rust" }
