import codec

// The store's own ids have a counter in them, which would tell a lawyer how busy other teams are.
pub fn new() -> Text { codec.hex(Random.bytes(16)) }
