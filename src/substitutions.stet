// Reads back whose pseudonyms a release has. It only saved its text and the spans that it hid.
part proofs/labels

import ./editing
import ./exports { Span, cut_for, is_redaction, label_for, mask, redaction, removed, span_of }
import ./mentions
import ./register { PersonId }
import ./review { Finding }

// The pseudonym of `person`, in place of this span of the original.
pub data Substitution { span: Span, person: PersonId }

// The pseudonyms that these findings put in a text, in order.
pub spec fn pseudonyms(findings: [Finding]) -> [Substitution] {
  removed(findings).filter_map(it => pseudonym_on(it))
}

pub spec fn pseudonym_on(finding: Finding) -> Substitution? {
  :replaced(person) = finding.outcome else return none
  Substitution { span: span_of(finding.mention), person }
}

spec fn brackets(text: [u8]) -> Int { text.count(byte => byte == '[') }

fn count_brackets(text: Str) -> Int {
  claim result == brackets(text.bytes)

  text.bytes.count(byte => byte == '[')
}

// Skips this many opening brackets. Returns the label that the next one starts, and what follows.
fn next_label(text: Str, skipped: Int) -> (Str, Str) {
  claim every start in 0..text.size {
    if text[start] == '[' and brackets(text.bytes[..start]) == skipped {
      end = start + text.bytes[start..].find_or_end(']') + 1
      end <= text.size
        and result.0.bytes == text.bytes[start..end]
        and result.1.bytes == text.bytes[end..]
    }
  }

  var start = text.find_or_end('[')
  for done in 0..skipped {
    invariant 0 <= start <= text.size and brackets(text.bytes[..start]) == done
    invariant start == text.size or text[start] == '['

    start += 1 + text.bytes[start + 1..].find_or_end('[')
  }

  end = start + text.bytes[start..].find_or_end(']') + 1
  (text[start..end], text[end..])
}

// The pseudonyms that a draft put in. An original may have a "[W1]" of its own, so they are found
// by counting off the opening brackets that were copied from it.
pub fn read_back(original: Str, redacted: Str, hidden: [Span]) -> List<Substitution> {
  claim every findings: List<Finding> {
    if is_redaction(original, findings, redacted, hidden) { result == pseudonyms(findings) }
  }

  claim every j, it in result {
    it.span.start <= it.span.end and every i in 0..j { result[i].span.end <= it.span.start }
  }

  var found = List<Substitution>(), rest = redacted, copied_to: Size = 0
  for done, span in hidden {
    invariant every it in found { it.span.end <= copied_to }
    invariant copied_to == (hidden.get(done - 1)?.end else 0)
    invariant every findings: List<Finding> {
      if is_redaction(original, findings, redacted, hidden) {
        rest.bytes == unread(original, removed(findings), done)
          and found == removed(findings)[..done].filter_map(it => pseudonym_on(it))
      }
    }

    copied = count_brackets(original[copied_to..span.start])
      + count_brackets(editing.kept_of(original[span.start..span.end], span.start, span.kind))

    (label, after) = next_label(rest, copied)
    prove every findings: List<Finding> {
      if is_redaction(original, findings, redacted, hidden) {
        finding = removed(findings)[done]
        after.bytes == unread(original, removed(findings), done + 1)
          and (label == mask or label == redaction) == (finding.outcome is not :replaced(_))
          and if finding.outcome is :replaced(id) { register.person_with(label) == id }
      }
    } by {
      reads_one_label(original, removed(findings), done, rest, copied)
      labels_are_told_apart(removed(findings)[done])
      label_reads_back(removed(findings)[done], label)
    }

    rest = after
    copied_to = span.end
    if label == mask or label == redaction { continue }

    person = register.person_with(label) else panic("a hidden span has one of our labels")
    found.push(Substitution { span, person })
  }

  found
}
