// A word's jobs, explained as a dictionary would.
import ./rules/words { Form, Job, Noun, Pattern, Word }

pub fn explain(word: Word, job: Job) -> Text {
  if job == :noun and word.noun is some(noun) { return "noun ({explain_noun(noun)})" }
  if job == :verb and word.verb is some(verb) {
    return "verb ({explain_form(verb.form)}, {explain_pattern(verb.pattern)})"
  }

  job.name
}

table explain_noun(noun: Noun) -> Str {
  :one      => "singular, needs a determiner"
  :stuff    => "singular"
  :many     => "plural"
  :the_many => "plural, needs a determiner"
}

table explain_form(form: Form) -> Str {
  :singular => "singular subject"
  :plural   => "plural subject"
  :past     => "any subject"
}

table explain_pattern(pattern: Pattern) -> Str {
  :alone  => "no object"
  :object => "needs an object"
  :either => "may have an object"
  :link   => "needs an object or an adjective"
  :free   => "may have an object or an adjective"
}
