// What it means for a form to be read as it was written. Only claims use these.
import ./forms { Form }
import ./rules { Judgment, Never, Rule }
import ./terms { Term }

pub spec fn spells(form: Form, term: Term) -> Bool {
  match term {
    :variable(variable) => form.shape is :word(word)
      and (word.starts_with("?") or word == "_")
      and variable.name == word
      and variable.blank_at == if word == "_" { some(form.offset) } else { none }
    :construct(name, parts) => match form.shape {
      :word(word) => word == name and parts.is_empty()
      :group(items) => items.size == parts.size + 1
        and items[0].shape is :word(word)
        and word == name
        and every at, part in parts { spells(items[at + 1], part) }
    }
  }
}

pub spec fn spells_judgment(form: Form, judgment: Judgment) -> Bool {
  judgment.offset == form.offset and match form.shape {
    :word(word) => word == judgment.relation and judgment.arguments.is_empty()
    :group(items) => items.size == judgment.arguments.size + 1
      and items[0].shape is :word(word)
      and word == judgment.relation
      and every at, argument in judgment.arguments { spells(items[at + 1], argument.term) }
  }
}

// No judgment is lost and none is made up, though their order may change.
pub spec fn spell_judgments(forms: [Form], judgments: [Judgment]) -> Bool {
  forms.size == judgments.size
    and every form in forms {
      any judgment in judgments { spells_judgment(form, judgment) }
    }
    and every judgment in judgments {
      any form in forms { spells_judgment(form, judgment) }
    }
}

spec fn spells_bar(form: Form) -> Bool {
  form.shape is :word(word) and word.size >= 3 and every byte in word.bytes { byte == '-' }
}

// The last form is the conclusion, and those before the bar are the premises.
pub spec fn spells_rule(body: [Form], rule: Rule) -> Bool {
  (body.size == 1 or (body.size > 1 and spells_bar(body[body.size - 2])))
    and spells_judgment(body[body.size - 1], rule.conclusion)
    and (rule.has_malformed_premise
      or spell_judgments(body[..max(body.size - 2, 0)], rule.premises))
}

pub spec fn spells_never(body: [Form], declared: Never) -> Bool {
  body.size == 2
    and spells_judgment(body[0], declared.first)
    and spells_judgment(body[1], declared.second)
}
