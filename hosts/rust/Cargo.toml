[package]
name = "merge-classes"
version = "0.1.0"
edition = "2021"

[dependencies]
stet_classmerge = { path = "../../dist/rust" }
