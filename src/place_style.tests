fn shown(exact: List<Text>, files: List<Text>) -> List<Text> {
  style = telling_apart(Set.of(exact), Set.of(files))
  files.map(file => style.file_name(file))
}

test "only files with the name of an exact one keep folders, and as few as they can" {
  files: List<Text> = ["r/1/x/a", "r/2/x/a", "r/y/a", "r/a", "r/1/b", "r/2/b", "r/1/c"]
  expect shown([], files) == ["a", "a", "a", "a", "b", "b", "c"]
  expect shown(["r/y/a", "r/1/c"], files) == ["1/x/a", "2/x/a", "y/a", "r/a", "b", "b", "c"]
}

test "a path that's the ending of another is kept whole" {
  files: List<Text> = ["a", "x/a", "x/x/a"]
  expect shown([files[each(0..3)]], files) == files
}

type Part = x | y | xy

test "an exact file is shown as no other is, and a name that's unique has no folder" (
  paths: List<(List<Part>, Part, Bool)>,
) {
  var files = List<Text>(), exact = List<Text>()
  for (folders, name, is_exact) in paths {
    file = (folders.first_items(3) + [name]).map(part => copy part.name).join("/")
    files.push_unique(file)
    if is_exact { exact.push(file) }
  }

  names = shown(exact, files)
  for at, file in files {
    name = file.split('/').last() else ""
    expect "/{file}".ends_with("/{names[at]}")
    if exact.has(file) { expect names.count(other => other == names[at]) == 1 }
    is_clash = exact.any(other => "/{other}".ends_with("/{name}"))
      and files.count(other => "/{other}".ends_with("/{name}")) > 1
    if not is_clash { expect names[at] == name }
  }
}
