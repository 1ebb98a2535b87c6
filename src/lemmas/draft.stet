part of draft

// Splitting offers by fare, and merging the fares' drafts, loses and adds nothing.
pub proof fn merging_keeps_offers(plan: Plan, drafts: [Draft], batches: [Batch], offers: [Offer]) {
  require are_batches_of(batches, offers), drafts.size == batches.size, are_for(drafts, batches)
  require format.is_readable(plan), is_merged_from(plan, drafts)

  claim format.is_plan_for(plan, offers)

  prove every offer: Offer {
    every at, draft in drafts { draft.has(offer) == is_in_section(plan, at, offer) }
  } by {
    section_has_offers(plan, at, draft, offer)
  }

  stores_no_more(plan.sections, batches)
  prove every at, draft in drafts {
    every flight in draft.outbound_flights {
      any offer in offers { offer.outbound == flight }
    }
  } by {
    prove every offer in batches[at].offers { offers.has(offer) }
  }
}

spec fn is_in_section(plan: Plan, at: Int, offer: Offer) -> Bool {
  any entry: Entry {
    entry.section == at and plan.stores(entry) and plan.offer_for(entry) == offer
  }
}

proof fn section_has_offers(plan: Plan, at: Int, draft: Draft, offer: Offer) {
  require 0 <= at < plan.sections.size
  require draft.is_stored_as(plan.sections[at], plan.outbound_flights, plan.return_flights)

  claim draft.has(offer) == is_in_section(plan, at, offer)

  section = plan.sections[at]
  prove every row, outbound in draft.outbound_flights {
    every column, inbound in draft.return_flights {
      if offer.fare == draft.name
          and outbound == offer.outbound
          and inbound == offer.inbound
          and draft.has_fare(row, Fare { flight: column, cents: offer.cents }) {
        is_in_section(plan, at, offer)
      }
    }
  } by {
    entry = Entry {
      outbound: section.outbound.flight(row),
      inbound: section.returns.flight(column),
      section: at,
      cents: offer.cents,
    }

    prove plan.stores(entry) and plan.offer_for(entry) == offer
  }
}

proof fn stores_no_more(sections: [Section], batches: [Batch]) {
  require sections.size == batches.size
  require every at, section in sections { section.stored_count() <= batches[at].offers.size }
  decreases sections.size

  claim sections.sum(section => section.stored_count()) <= batches.sum(batch => batch.offers.size)

  if sections.size > 0 {
    stores_no_more(sections[..sections.size - 1], batches[..batches.size - 1])
  }
}
