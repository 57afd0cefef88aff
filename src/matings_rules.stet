// The rules for a proposed mating, as the claims on `assess` state them. They call none of the code
// that they check.
part of matings

// There's a coefficient just when both animals are known, and it's exactly their kinship.
spec fn Assessment.is_exact(self, ancestry: Pedigree) -> Bool {
  are_known = @sire is :known(_) and @dam is :known(_)
  coefficient = @coefficient else return not are_known
  are_known and coefficient.ratio().equals(kinship(ancestry, @sire.id(), @dam.id()))
}

spec fn Mate.fits(self, wearing: Wearing, sex: Sex, service: Service, book: Herdbook) -> Bool {
  is_here =
    not wearing.is_ended and book.herd.register.last_day is some(day) and day <= wearing.until
  can_use_semen = sex == :male and service != :natural
  match wearing.wearer {
    :stranger(_, _, stated) =>
      (stated else sex) == sex and @number is none and (is_here or can_use_semen)
    :recorded(id) => {
      animal = book.herd.animals.get(id) else return false
      was_grown = animal.date.day_number() + (if animal.origin is :birth(_) { 270 } else { 0 })
        <= wearing.until
      animal.sex == sex
        and if @number is some(number) {
          number_in(book.pedigree.numbers, id) == number
        } else {
          is_here or (can_use_semen and was_grown and not book.herd.is_unlisted(id))
        }
    }
  }
}

// The verdict names an animal just when it fits, and no other wearer of the tag does.
spec fn Mate.is_settled_by(
  self,
  verdict: Verdict,
  sex: Sex,
  service: Service,
  book: Herdbook,
) -> Bool {
  wearings = book.herd.register.wearings(@tag)
  every id: Id {
    (verdict == :known(id))
      == (wearings.any(it => @fits(it, sex, service, book)) and every it in wearings {
        if @fits(it, sex, service, book) { it.wearer == :recorded(id) }
      })
  }
}

spec fn Assessment.names_only_fits(self, book: Herdbook) -> Bool {
  @proposal.sire.is_settled_by(@sire, :male, @proposal.service, book)
    and @proposal.dam.is_settled_by(@dam, :female, @proposal.service, book)
}

// Whatever the dates say, a breeder is never told about an animal that they didn't ask about.
spec fn Assessment.is_as_asked(self, book: Herdbook) -> Bool {
  @proposal.sire.describes(@sire, :male, book) and @proposal.dam.describes(@dam, :female, book)
}

spec fn Mate.describes(self, verdict: Verdict, sex: Sex, book: Herdbook) -> Bool {
  :known(id) = verdict else return true
  book.herd.animals.get(id) is some(animal)
    and animal.sex == sex
    and (if @number is some(number) {
      number_in(book.pedigree.numbers, id) == number
    } else {
      true
    })
    and book.herd.register.wearings(@tag).any(it => it.wearer == :recorded(id))
}
