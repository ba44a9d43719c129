// What the package can't tell from a tree about the code that will surround it.
pub data Options {
  // Variables from outside the tree that no call can read or change, and that nothing looks at once
  // a throw has left the tree, such as parameters. Any other outside variable is treated as a
  // global, which is safe but may cost a temporary.
  locals: List<Text> = [],

  // Other names that the surrounding code uses, and that the emitted code must not declare.
  reserved: List<Text> = [],

  // Temporaries are named by this and a number, which has to make a name that the target allows.
  temporary_prefix: Text = "t",

  // How many levels deep the statements are indented.
  depth: Size = 0,
}
