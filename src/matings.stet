// Finds the animals of each proposed mating, and how inbred their calf would be.
import ./fraction { Fraction }
import ./herd { Herd, Verdict, verdict_on, wearers_where }
import ./herdbook { Herdbook }
import ./inbreeding { Calculator, kinship }
import ./pedigree { Id, Pedigree, number_in }
import ./records { ParentTag, Service, Sex }
import ./sheet { BadRow, Row }
import ./tags { Wearing }

part matings_rules

// An animal's number in the pedigree, as it's given in `sire_id` or `dam_id`. Nobody need have it.
pub type Number = Int where 1 <= it <= Size.largest() + 1

// `number` picks one of the animals that have worn the tag.
pub data Mate { tag: ParentTag, number: Number? }
pub data Proposal { line: Int, sire: Mate, dam: Mate, service: Service }

pub fn parse(text: Str) -> List<Proposal> {
  var proposals = List<Proposal>()
  sheet.each_row(text, ["sire", "dam"], ["service", "sire_id", "dam_id"], row => {
    // A hidden row has at least two tags, between the ends of two notes.
    row.check_for_hidden_rows(pieces => pieces.size >= 4)
    (sire, dam) = (read_mate(row, "sire", "sire_id"), read_mate(row, "dam", "dam_id"))
    proposals.push(Proposal { line: row.line, sire, dam, service: records.read_service(row) })
  })

  proposals
}

fn read_mate(row: Row, tag_column: Str, id_column: Str) -> Mate {
  tag = records.read_parent_tag(row, tag_column)
    else fail BadRow { message: "{tag_column} is missing" }
  digits = row.cell(id_column) else return Mate { tag, number: none }
  if digits.to_int() is some(typed) and Number.of(typed) is some(number) {
    return Mate { tag, number }
  }

  fail row.bad_cell(id_column, "an id from the pedigree")
}

pub data Assessment { proposal: Proposal, sire: Verdict, dam: Verdict, coefficient: Fraction? }

pub fn assess(book: Herdbook, proposals: [Proposal]) -> List<Assessment> {
  claim result.size == proposals.size
  claim every at, assessment in result { assessment.proposal == proposals[at] }
  claim every assessment in result { assessment.names_only_fits(book) }
  claim every assessment in result { assessment.is_as_asked(book) }
  claim every assessment in result { assessment.is_exact(book.pedigree) }

  var calculator = Calculator(book.pedigree), assessments = List<Assessment>()
  for proposal in proposals {
    sire = identify(book, proposal.sire, :male, proposal.service)
    dam = identify(book, proposal.dam, :female, proposal.service)
    coefficient = if (sire, dam) is (:known(bull), :known(cow)) {
      some(calculator.coefficient(bull, cow))
    } else {
      none
    }

    assessments.push(Assessment { proposal, sire, dam, coefficient })
  }

  assessments
}

fn identify(book: Herdbook, mate: Mate, sex: Sex, service: Service) -> Verdict {
  claim mate.is_settled_by(result, sex, service, book)
  claim mate.describes(result, sex, book)

  verdict_on(wearers_where(book.herd.register.wearings(mate.tag), it => {
    it.wearer.may_be(sex, book.herd.animals)
      and if mate.number is some(number) {
        it.wearer is :recorded(id) and book.number(id) == number
      } else {
        is_available(book.herd, it, sex, service)
      }
  }))
}

// A calf counts, since a mating can be planned before it's grown.
fn is_available(herd: Herd, wearing: Wearing, sex: Sex, service: Service) -> Bool {
  herd.register.is_still_worn(wearing)
    or (sex == :male
      and herd.may_use_semen_of(wearing.wearer, service)
      and herd.is_grown_bull(wearing))
}
