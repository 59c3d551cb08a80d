fn shown(files: List<Text>) -> List<Text> {
  style = telling_apart(Map.of(files, file => ("2027/rev2/{file}", copy file)))
  files.map(file => style.file_name("2027/rev2/{file}"))
}

test "only files that share a name keep folders, and as few as they can" {
  expect shown(["1/x/a", "2/x/a", "r/y/a", "../a", "r/1/b", "r/2/b", "r/1/c"])
    == ["1/x/a", "2/x/a", "y/a", "../a", "1/b", "2/b", "c"]
}

test "a path that's the ending of another is kept whole" {
  files: List<Text> = ["a", "x/a", "x/x/a"]
  expect shown(files) == files
}

type Part = x | y | xy

test "each file is shown as no other is, and a name that's unique has no folder" (
  paths: List<(List<Part>, Part)>,
) {
  var files = List<Text>()
  for (folders, name) in paths {
    files.push_unique((folders.first_items(3) + [name]).map(part => copy part.name).join("/"))
  }

  names = shown(files)
  for at, file in files {
    name = file.split('/').last() else ""
    expect "/{file}".ends_with("/{names[at]}")
    expect names.count(other => other == names[at]) == 1
    if files.count(other => "/{other}".ends_with("/{name}")) == 1 { expect names[at] == name }
  }
}
