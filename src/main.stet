// Shares one climate chamber among independent meter tests.
fn main() -> u8 { 0 }
