import file_details
import system { FakeDisk }

fn disk() -> FakeDisk {
  var disk = FakeDisk.new()
  for name in ["work/paper/parts/a.tex", "work/common.tex", "secret.tex"] { disk.files[name] = [] }
  disk
}

with Fs, Disk, FileInfo, FileControl = disk()

fn opened(root: Path, name: Str) -> Sources.open {
  with Sources = Submission(root, "work/paper") { Sources.open(name) }
}

test "a file is named from where the user is, and is one file however it's spelled" {
  :found(plain) = opened("work/paper", "./parts//a.tex") else panic("it's there")
  :found(winding) = opened("work/paper", "parts/../parts/a.tex") else panic("it's there")
  expect plain.name == "work/paper/parts/a.tex" and plain.identity == winding.identity
  expect opened("work/paper", each("b.tex", "parts", "parts/a.tex/b", "")) is :missing
}

test "nothing outside the root is read" {
  file_details.make_symlink("../../secret.tex", "work/paper/link.tex")
  expect opened("work/paper", "../common.tex") == :unreadable(outside)
  expect opened("work", "../common.tex") is :found(_)
  expect opened("work", each("../../secret.tex", "/secret.tex", "link.tex")) == :unreadable(outside)
}

test "the root has to hold the paper" {
  expect Submission("work/paper/parts", "work/paper") fails OutsideRoot {}
}
