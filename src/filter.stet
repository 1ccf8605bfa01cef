// Search filters, which come out true, false or undefined (RFC 4511, section 4.5.1.7).
import ./matching { Pattern, fits_pattern }
import ./privacy { AttributeId, Caller, Profile, Value, differ_only_in_hidden_values, is_shown }

pub type Truth = yes | no | undefined

pub type Filter =
  | all_of(List<Filter>)
  | any_of(List<Filter>)
  | negation(Filter)
  | item(AttributeId, Condition)
  | unsupported  // an unknown attribute or kind of test, or a value that isn't text

pub type Condition = present | equals(key: Text) | substrings(Pattern)

fn Condition.is_met_by(self, values: [Value]) -> Bool {
  claim result == any value in values { passes(value, self) }

  match self {
    :present => not values.is_empty()
    :equals(key) => values.any(value => value.key == key)
    :substrings(pattern) => values.any(value => pattern.matches(value.key))
  }
}

pub fn Filter.part_count(self) -> Int {
  match self {
    :all_of(parts) | :any_of(parts) => 1 + parts.sum(part => part.part_count())
    :negation(inner) => 1 + inner.part_count()
    :item(_, _) | :unsupported => 1
  }
}

pub fn Filter.evaluate(self, profile: Profile, caller: Caller) -> Truth {
  claim result == truth(self, profile, caller)

  match self {
    :all_of(parts) => {
      var answer = Truth.yes
      for at, part in parts {
        invariant answer is not :no
        invariant every i in 0..at { truth(parts[i], profile, caller) is not :no }
        invariant (answer is :yes) == every i in 0..at { truth(parts[i], profile, caller) is :yes }

        match part.evaluate(profile, caller) {
          :no => return :no
          :undefined => answer = :undefined
          :yes => {}
        }
      }

      answer
    }
    :any_of(parts) => {
      var answer = Truth.no
      for at, part in parts {
        // A true part would have ended the loop, as a false one ends the loop above.
        invariant every i in 0..at { truth(parts[i], profile, caller) is not :yes }
        invariant (answer is :no) == every i in 0..at { truth(parts[i], profile, caller) is :no }

        match part.evaluate(profile, caller) {
          :yes => return :yes
          :undefined => answer = :undefined
          :no => {}
        }
      }

      answer
    }
    :negation(inner) => match inner.evaluate(profile, caller) {
      :yes => :no
      :no => :yes
      :undefined => :undefined
    }
    :item(attribute, condition) => {
      values = profile.values_for(caller, attribute) else return :undefined
      if condition.is_met_by(values) { :yes } else { :no }
    }
    :unsupported => :undefined
  }
}

// What a filter means, in the RFC's terms.
pub spec fn truth(filter: Filter, profile: Profile, caller: Caller) -> Truth {
  match filter {
    :all_of(parts) => {
      if every part in parts { truth(part, profile, caller) is :yes } { return :yes }
      if any part in parts { truth(part, profile, caller) is :no } { :no } else { :undefined }
    }
    :any_of(parts) => {
      if every part in parts { truth(part, profile, caller) is :no } { return :no }
      if any part in parts { truth(part, profile, caller) is :yes } { :yes } else { :undefined }
    }
    :negation(inner) => {
      if truth(inner, profile, caller) is :no { return :yes }
      if truth(inner, profile, caller) is :yes { :no } else { :undefined }
    }
    :item(attribute, condition) => {
      values = profile.values_for(caller, attribute) else return :undefined
      if any value in values { passes(value, condition) } { :yes } else { :no }
    }
    :unsupported => :undefined
  }
}

spec fn passes(value: Value, condition: Condition) -> Bool {
  match condition {
    :present => true
    :equals(key) => value.key == key
    :substrings(pattern) => fits_pattern(value.key, pattern)
  }
}

// Any test on a hidden attribute is undefined, whatever is stored, and so is its negation.
pub proof fn hidden_tests_are_undefined(
  profile: Profile,
  caller: Caller,
  attribute: AttributeId,
  condition: Condition,
) {
  require not is_shown(profile, caller, attribute)

  claim Filter.item(attribute, condition).evaluate(profile, caller) is :undefined
  claim Filter.negation(:item(attribute, condition)).evaluate(profile, caller) is :undefined
}

// No filter, however it's built, can tell two profiles apart by their hidden values.
pub proof fn filters_ignore_hidden_values(filter: Filter, a: Profile, b: Profile, caller: Caller) {
  require differ_only_in_hidden_values(a, b, caller)

  claim truth(filter, a, caller) == truth(filter, b, caller)
}
