// What can be wrong with a file, and the words that its reason uses for each.
part of directory_file

// An entry's two lists of attributes: those with its values, and those with its choices.
pub table Listing | title: LogLine {
  attributes      | "attributes"
  choices         | "privacy choices"
}

// A problem never has a value. A name in an entry's listings that isn't declared may be a value
// that was typed in the wrong place, so it's only given by its position, counting from 1.
pub type Problem =
  | bad_attribute_name(attribute: Text)
  | declared_twice(attribute: Text)
  | in_entry(name: Text, problem: EntryProblem)

pub type EntryProblem =
  | bad_name
  | name_taken
  | no_parent
  | undeclared(listing: Listing, position: Int)
  | undeclared_in_name(attribute: Text)
  | repeated(attribute: Text)
  | hidden_but_in_name(attribute: Text)
  | lacks_value_in_name(attribute: Text)
  | wrong_type(listing: Listing, attribute: Text)

Problem is Shown {
  fn text(self) -> LogLine {
    match self {
      :bad_attribute_name(attribute) => "{redact(attribute)} can't be the name of an attribute"
      :declared_twice(attribute) => "the attribute {attribute} is declared already"
      :in_entry(name, problem) => "the entry {redact(name)} {problem.describe()}"
    }
  }
}

fn EntryProblem.describe(self) -> LogLine {
  match self {
    :bad_name => "doesn't have a valid name"
    :name_taken => "has the same name as an earlier one"
    :no_parent => "has to come after its parent"
    :undeclared(listing, position) =>
      "has an undeclared attribute at position {position} in its {listing.title}"
    :undeclared_in_name(attribute) => "has the attribute {attribute}, which isn't declared"
    :repeated(attribute) => "has the attribute {attribute} twice"
    :hidden_but_in_name(attribute) => "can't hide {attribute}, which everyone can read in its name"
    :lacks_value_in_name(attribute) => "needs the value in its name among its {attribute} values"
    :wrong_type(:choices, attribute) =>
      "needs public, members or private as its level for {attribute}"
    :wrong_type(:attributes, attribute) => "needs a list of strings as its {attribute} values"
  }
}
