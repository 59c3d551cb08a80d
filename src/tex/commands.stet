// The LaTeX commands that the checker understands. It passes over all others.
import ../arrows { Arrow }
import ./lexer { Token }

pub type Command =
  | label
  | reference         // \ref{a}
  | reference_list    // \cref{a,b}
  | reference_range   // \crefrange{a}{c}
  | likely_reference  // An unknown command such as \thmref, from a class or a package.
  | hyperlink         // \hyperref[a]{text}
  | citation
  | arrow(Arrow)
  | ampersand
  | unprinted(arguments: Int)  // \vspace{1ex}. Any further argument is text.
  | text_or_bookmark
  | begin
  | end
  | section(Int)  // A heading, and how deep it is.
  | include(IncludeStyle)
  | include_pages
  | end_input
  | end_document
  | define(Syntax)
  | provide(Syntax)  // This defines a macro unless it's defined already.
  | copy_meaning
  | declare_theorem
  | declare_by_options
  | declare_box
  | theorem_style
  | declare_list
  | define_environment(Syntax)
  | define_collector  // \NewEnviron
  | end_of_proof
  | use_package
  | use_class
  | hide_environment
  | show_environment

// The forms of \newcommand, \def and \NewDocumentCommand.
pub type Syntax = latex | tex | document

pub type IncludeStyle = plain | if_exists | subfile | import | subimport

pub table command_named(name: Str) -> Command? {
  "label" or "thlabel"                       => :label
  "ref" or "Ref" or "eqref" or "pageref" or "autoref" or "Autoref" or "nameref" => :reference
  "vref" or "Vref" or "fref" or "Fref" or "thref" or "prettyref" or "fullref" => :reference
  "namecref" or "nameCref" or "autopageref" or "zref" or "refeq" => :reference
  "cref" or "Cref" or "labelcref" or "cpageref" or "Cpageref" or "zcref" => :reference_list
  "crefrange" or "Crefrange" or "vrefrange"  => :reference_range
  "hyperref"                                 => :hyperlink
  "cite" or "Cite" or "citep" or "citet" or "citealp" or "citealt" or "cites" => :citation
  "parencite" or "textcite" or "autocite" or "footcite" or "citeyear" => :citation
  "citeauthor" or "citeyearpar" or "citenum" or "citetalias" or "citepalias" => :citation
  "Citet" or "Citep" or "Citealt" or "Citealp" or "Citeauthor" or "Cites" => :citation
  "Parencite" or "Textcite" or "Autocite" or "smartcite" or "Smartcite" => :citation
  "parencites" or "textcites" or "Textcites" or "autocites" or "supercite" => :citation
  "citeA" or "citeN" or "citeNP" or "citeasnoun" or "shortcite" or "fullcite" => :citation
  "ocite" or "onlinecite"                    => :citation
  "implies" or "Rightarrow" or "Longrightarrow" => :arrow(:double)
  "&"                                        => :ampersand
  "tiny" or "scriptsize" or "footnotesize" or "small" or "normalsize" => :unprinted(0)
  "large" or "Large" or "LARGE" or "huge" or "Huge" or "qedhere" => :unprinted(0)
  "vspace" or "hspace" or "color" or "textcolor" or "index" => :unprinted(1)
  "bibliography" or "bibliographystyle" or "markright" => :unprinted(1)
  "setcounter" or "addtocounter" or "setlength" or "addtolength" or "markboth" => :unprinted(2)
  "addcontentsline"                          => :unprinted(3)
  "texorpdfstring"                           => :text_or_bookmark
  "begin"                                    => :begin
  "end"                                      => :end
  "part"                                     => :section(0)
  "chapter"                                  => :section(1)
  "section"                                  => :section(2)
  "subsection"                               => :section(3)
  "subsubsection"                            => :section(4)
  "paragraph" or "subparagraph"              => :section(5)
  "input" or "include"                       => :include(:plain)
  "InputIfFileExists"                        => :include(:if_exists)
  "subfile" or "subfileinclude"              => :include(:subfile)
  "import" or "inputfrom" or "includefrom"   => :include(:import)
  "subimport" or "subinputfrom" or "subincludefrom" => :include(:subimport)
  "includepdf"                               => :include_pages
  "endinput"                                 => :end_input
  "enddocument"                              => :end_document
  "newcommand" or "renewcommand" or "DeclareRobustCommand" or "newrobustcmd" => :define(:latex)
  "def" or "gdef" or "edef" or "xdef"        => :define(:tex)
  "NewDocumentCommand" or "RenewDocumentCommand" or "DeclareDocumentCommand" => :define(:document)
  "providecommand"                           => :provide(:latex)
  "ProvideDocumentCommand"                   => :provide(:document)
  "let" or "LetLtxMacro" or "NewCommandCopy" => :copy_meaning
  "newtheorem" or "spnewtheorem" or "newmdtheoremenv" or "newtheoremrep" => :declare_theorem
  "newsiamthm" or "newsiamremark" or "newdefinition" or "newproof" => :declare_theorem
  "declaretheorem"                           => :declare_by_options
  "newtcbtheorem" or "renewtcbtheorem" or "NewTcbTheorem" or "DeclareTcbTheorem" => :declare_box
  "theoremstyle"                             => :theorem_style
  "newlist"                                  => :declare_list
  "newenvironment" or "renewenvironment"     => :define_environment(:latex)
  "NewDocumentEnvironment" or "RenewDocumentEnvironment" => :define_environment(:document)
  "NewEnviron" or "RenewEnviron"             => :define_collector
  "qed" or "endproof"                        => :end_of_proof
  "usepackage" or "RequirePackage" or "RequirePackageWithOptions" => :use_package
  "documentclass" or "LoadClass" or "LoadClassWithOptions" => :use_class
  "excludecomment" or "excludeversion"       => :hide_environment
  "lstnewenvironment" or "DefineVerbatimEnvironment" => :hide_environment
  "includecomment" or "includeversion"       => :show_environment
  else                                       => none
}

pub fn command_of(token: Token) -> Command? {
  :command(name) = token.kind else return none
  if command_named(name) is some(command) { return command }
  if looks_like_reference(name) { :likely_reference } else { none }
}

pub fn looks_like_reference(name: Str) -> Bool { name.ends_with("ref") and name != "href" }

// Whether it's a known command that does more than set the type.
pub fn affects_checks(token: Token) -> Bool {
  command_of(token) is not (none | some(:unprinted(_)))
}

// What a command adds to prose. These arrows are mostly part of a formula, so they're unknown
// commands for every other purpose, such as choosing between two definitions.
pub fn command_in_prose(token: Token) -> Command? {
  match token.kind {
    :command("to" | "rightarrow" | "longrightarrow") => :arrow(:single)
    :command("Leftarrow" | "Longleftarrow" | "impliedby") => :arrow(:backward)
    else => command_of(token)
  }
}

pub fn is_standard_reference(name: Str) -> Bool {
  command_named(name) is some(:reference | :reference_list | :reference_range | :hyperlink)
}

pub fn is_reference(token: Token) -> Bool {
  command_of(token) is some(:likely_reference)
    or (token.kind is :command(name) and is_standard_reference(name))
}

// As the verbatim package defines them, these skip to the end of the environment that they're in.
pub fn is_skipper(token: Token) -> Bool { token.kind is :command("comment" | "verbatim") }

// Whether a command keeps its meaning whatever the paper says. Others may be taken over, as in
// \def\part{\partial}.
pub fn is_fixed(name: Str) -> Bool {
  match command_named(name) {
    some(:begin | :end | :include(:plain) | :end_of_proof | :end_document) => true
    some(:define(_) | :provide(_) | :copy_meaning) => true
    else => name is "label" | "ref" | "cite"
  }
}

// A class defines these only to say how they look.
pub fn is_structure(name: Str) -> Bool {
  name == "proof" or command_named(name) is some(:section(_))
}
