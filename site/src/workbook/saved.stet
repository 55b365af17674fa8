// Saving arrangements, deleting them, and putting another mast in the place of today's.
part of workbook

pub type Replacement = saved(Saved) | empty

// What the owner chose for the arrangement that's being replaced.
pub type Parting = unasked | save_first | give_up(Arrangement)

pub fn Workbook.has_unsaved_work(self) -> Bool {
  claim result == (has_tenants_or_costs(@current.mast) and not is_among(@current, @saved))

  is_blank = @current.mast.tenants.is_empty() and @current.mast.sections.all(it => it.cost == 0)
  not is_blank and not @saved.any(saved => saved.arrangement == @current)
}

spec fn has_tenants_or_costs(mast: Mast) -> Bool {
  mast.tenants.size > 0 or any section in mast.sections { section.cost.units > 0 }
}

spec fn is_among(arrangement: Arrangement, all: [Saved]) -> Bool {
  any saved in all { saved.arrangement == arrangement }
}

pub fn Workbook.replace_mast(edit self, replacement: Replacement, parting: Parting) {
  spec before = old self

  // No work is lost, unless the owner gave up that very arrangement.
  claim if succeeds and has_tenants_or_costs(before.current.mast) {
    is_among(before.current, @saved) or parting == Parting.give_up(before.current)
  }

  claim fails
    == (before.has_unsaved_work()
      and parting != :save_first
      and parting != Parting.give_up(before.current))
  claim if fails { identical(self, before) }
  claim if parting == :save_first {
    @saved.first()?.arrangement == before.current and identical(@saved[1..], before.saved[..])
  } else {
    identical(@saved, before.saved)
  }

  claim if succeeds {
    match replacement {
      :saved(saved) => @current == saved.arrangement and @newcomer == before.newcomer
      :empty => not has_tenants_or_costs(@current.mast)
        and @current.mast.mountings.is_empty()
        and @current.blend == before.current.blend
    }
  }

  if parting == :save_first { @save_current("") }
  if @has_unsaved_work() and parting != Parting.give_up(@current) { fail Refusal.not_agreed }
  match replacement {
    :saved(saved) => @current = copy saved.arrangement
    :empty => {
      // The sliders stay, and the newcomer comes down to where the short mast can take it.
      @current.mast = Mast(Section { height: 20, cost: 0 })
      @move_newcomer(@newcomer.rig().faces, 0)
    }
  }
}

pub fn Workbook.name_for_next_save(self) -> Text { spare_name("Arrangement", @saved_names()) }

// A name that's left blank is made up.
pub fn Workbook.save_current(edit self, typed: Str) {
  spec wanted = unicode.trim(typed)
  claim fails
    == (not wanted.is_empty()
      and any saved in old @saved { unicode.name_key(saved.name) == unicode.name_key(wanted) })
  claim identical(self, Workbook { ..old self, saved: @saved })
  claim if fails {
    identical(@saved, old @saved)
  } else {
    @saved.first() is some(newest)
      and newest.arrangement == @current
      and (wanted.is_empty() or newest.name == wanted)
      and identical(@saved[1..], old @saved[..])
  }

  name = if unicode.trim(typed).is_empty() {
    @name_for_next_save()
  } else {
    unique_name(typed, @saved_names())
  }

  @saved.insert(0, Saved { name, arrangement: @current })
}

// Only one goes, even if a backup gave another the same name.
pub fn Workbook.delete_saved(edit self, saved: Saved) {
  spec before = old @saved
  claim identical(self, Workbook { ..old self, saved: @saved })
  claim if before.has(saved) {
    any i, gone in before { gone == saved and @saved == before[..i] + before[i + 1..] }
  } else {
    identical(@saved, before)
  }

  position = @saved.find(saved) else return
  _ = @saved.remove(position)
}

fn Workbook.saved_names(self) -> List<Text> { @saved.map(saved => saved.name) }
