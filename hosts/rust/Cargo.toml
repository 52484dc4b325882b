[package]
name = "exhibit"
version = "0.1.0"
edition = "2021"

[dependencies]
stet_crystal = { path = "../../dist/rust" }
