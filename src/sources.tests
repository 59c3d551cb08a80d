import file_details
import system { FakeDisk }

fn disk() -> FakeDisk {
  var disk = FakeDisk.new()
  for name in ["work/paper/parts/a.tex", "work/common.tex", "secret.tex"] { disk.files[name] = [] }
  disk
}

with Fs, Disk, FileInfo, FileControl = disk()

fn opened(root: Path, name: Str) -> Sources.open {
  with Sources = Submission(root, "work/paper") { Sources.open(name) }
}

test "a file is named from where the user is, and is one file however it's spelled" {
  :found(plain) = opened("work/paper", "./parts//a.tex") else panic("it's there")
  :found(winding) = opened("work/paper", "parts/../parts/a.tex") else panic("it's there")
  expect plain.name == "work/paper/parts/a.tex" and plain.identity == winding.identity
  expect opened("work/paper", each("b.tex", "parts", "parts/a.tex/b", "")) is :missing
}

test "nothing outside the root is read" {
  file_details.make_symlink("../../secret.tex", "work/paper/link.tex")
  expect opened("work/paper", "../common.tex") == :unreadable(outside)
  expect opened("work", "../common.tex") is :found(_)
  expect opened("work", each("../../secret.tex", "/secret.tex", "link.tex")) == :unreadable(outside)
}

test "the root has to hold the paper" {
  expect Submission("work/paper/parts", "work/paper") fails OutsideRoot {}
}

test "a file is only said to be outside a root that it's outside" {
  (name, holding_roots) = each(("parts/a.tex", 3), ("../common.tex", 2), ("../../secret.tex", 1))

  roots: List<Path> = ["/", "work", "work/paper"]
  at = each(0..3)
  folder = roots[at]
  if at < holding_roots {
    expect opened(folder, name) is :found(source) and source.name == "work/paper/{name}"
  } else {
    expect opened(folder, name) == :unreadable(outside)
  }

  whole_name = io.real_path(system.any_path("work/paper/{name}"))
  expect (opened(folder, whole_name) == :unreadable(outside)) == (at >= holding_roots)
  expect opened(folder, "article.cls") is :missing
}

test "a file that's anywhere has a name as seen from the paper's folder" {
  io.make_folders("work/paper2")
  (folder, way): (Path, Str) = each(
    ("work/paper", ""),
    ("work/paper/parts/../parts", "parts/"),
    ("work", "../"),
    ("work/paper2", "../paper2/"),
    (".", "../../"),
  )

  expect Submission("work", "work/paper").local_name("any/d.txt", folder) == "{way}d.txt"
}

test "a way round by .. is no part of a file's name as seen from the paper's folder" {
  (name, local_name) = each(
    (each("parts/a.tex", "parts/../parts/a.tex", "../paper/parts/a.tex"), "parts/a.tex"),
    (each("../common.tex", "parts/../../common.tex"), "../common.tex"),
  )

  expect opened("work", name) is :found(source) and source.local_name == local_name
}
