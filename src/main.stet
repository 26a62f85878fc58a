// The command that will drive the placement store.
fn main() {}
