import ./readme { shows_source }

const source: [u8] = embed "latecomers.stet"

test "the README shows this function" { expect shows_source(source) }
