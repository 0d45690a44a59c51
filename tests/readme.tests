// README.md, for the tests that hold its examples to what they really do.

pub const readme: [u8] = embed "../README.md"

// Whether README.md shows this very program from demo/, with a user's import.
pub fn is_in_readme(program: [u8]) -> Bool {
  rest =
    program.utf8_lossy().cut_text("import distributions").1 else panic("it imports the package")
  readme.contains("```stet\nimport stats/distributions{rest}```")
}
