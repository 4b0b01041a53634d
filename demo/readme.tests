// Helpers that keep the README's examples the same as the files in this folder.

const readme: [u8] = embed "../README.md"

// The README shows a file from its import onward, and imports the package as a user would.
pub fn shows_source(source: [u8]) -> Bool {
  (_, after_import) = source.cut_bytes("import fairshares")
  program = after_import else panic("the file doesn't import the package")
  readme.contains(concat(["```stet\nimport local/fairshares", program, "```"]))
}

pub fn shows_output(output: [u8]) -> Bool { readme.contains(concat(["```text\n", output, "```"])) }
