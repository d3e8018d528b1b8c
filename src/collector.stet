// Follows the rules from each image down through the needs of its frames, and stores those frames.
import ./archive { Listing, is_never_withheld }
import ./engineering_log { UnlistedKind }
import ./exposures { Frame, Id }
import ./finder { Finder }
import ./matching { FrameSet }
import ./needs { Need }
import ./plans { Plan }
import ./recheck
import ./rulebook { Rulebook }
import ./store { Store, Tally }

// What became of an image that the user asked for.
pub type Image = planned(Id) | not_found(Id) | no_rules(Frozen<Frame>)

spec fn id_of(image: Image) -> Id {
  match image {
    :planned(id) | :not_found(id) => id
    :no_rules(frame) => frame.id
  }
}

// All that a run found.
pub data Collection {
  images: List<Image>,
  plan: Plan,
  tally: Tally,
  // The kinds that the rules don't list, from both readings of each log.
  unlisted_kinds: Set<UnlistedKind>,
  // The preferred frames that are in no set, in the order given.
  unused: List<Id>,
  // The images that may have been meant for --prefer, in the order given.
  doubtful_images: List<Id>,
}

pub fn Collection.count_incomplete(self) -> Int {
  claim (result == 0) == every image in @images { image is :planned(id) and @plan.is_complete(id) }

  @images.count(image => not (image is :planned(id) and @plan.entry(id).is_complete))
}

type Collector { finder: Finder, store: Store, plan: Plan }
  // **Every frame in the plan has been stored.**
  claim every _, entry in @plan.entries {
    every set in entry.sets { is_stored(set, @store) }
  }
  // **Every set in the plan is the best that the archive allows,** apart from frames that it lost.
  claim every _, entry in @plan.entries {
    every set in entry.sets { is_best(set, @finder.listings, @store) }
  }
  claim @plan.was_chosen_with(@finder.preferred)
  claim every method { follows(self, old self) }
  claim every method {
    if succeeds { has_no_failure() }
  }

spec fn is_stored(set: FrameSet, store: Store) -> Bool {
  every frame in set.frames { store.holds(frame.id) }
}

spec fn is_best(set: FrameSet, listings: [Listing], store: Store) -> Bool {
  opaque
  (every frame: Frame {
    if is_never_withheld(listings, frame) and set.can_use(frame) and not store.is_lost(frame.id) {
      set.is_as_good_as(frame)
    }
  })
    and every rival: List<Frame> {
      if set.has_rival(rival) and every frame in rival {
        is_never_withheld(listings, frame) and not store.is_lost(frame.id)
      } {
        set.holds_against(rival)
      }
    }
}

// **Preferring frames never leaves a set with fewer** than the archive could have given it without.
pub proof fn is_never_shorter(set: FrameSet, plain: FrameSet, listings: [Listing], store: Store) {
  require is_best(set, listings, store) and matching.is_plain_version(plain, set)
  require every frame in plain.frames {
    is_never_withheld(listings, frame.value) and not store.is_lost(frame.id)
  }

  claim set.frames.size >= plain.frames.size

  if not plain.frames.is_empty() { matching.plain_set_is_rival(set, plain) }
}

// Later work can't undo what's claimed of a set, since answers and outcomes are only added.
spec fn follows(later: Collector, earlier: Collector) -> Bool {
  identical(later.finder.preferred, earlier.finder.preferred)
    and earlier.finder.listings.is_prefix_of(later.finder.listings)
    and later.store.follows(earlier.store)
}

proof fn stays_best(
  set: FrameSet,
  listings: [Listing],
  store: Store,
  more: [Listing],
  later: Store,
) {
  about is_best(set, listings, store), is_best(set, more, later)
  claim if is_best(set, listings, store) and listings.is_prefix_of(more) and later.follows(store) {
    is_best(set, more, later)
  }
}

// A server that fails makes one of these fail.
pub spec fn has_no_failure() -> Bool {
  Finder.new never failed
    and Finder.exposure never failed
    and Finder.best_set never failed
    and Store.keep never failed
    and recheck.confirm never failed
}

// Plans each image, and then checks the plan against the log again. An identifier that's given
// twice counts once.
pub fn collect(ids: [Id], rules: Rulebook, take finder: Finder, take store: Store) -> Collection {
  claim if succeeds { identical(result.plan.rules, rules) }
  claim if succeeds { result.plan.was_chosen_with(finder.preferred) }
  claim if succeeds { has_no_failure() }
  claim if succeeds { result.tally.lost.size <= store.max_lost }

  claim if succeeds {
    any recheck.confirm(plan, _) returned _ { identical(plan, result.plan) }
  }

  claim if succeeds {
    every id in finder.preferred.named { result.plan.has_in_a_set(id) != result.unused.has(id) }
  }

  // **No image that was asked for is left out.**
  claim if succeeds {
    every id in ids {
      any image in result.images { id_of(image) == id }
    }
  }

  var collector = Collector { finder, store, plan: Plan.new(rules) }, images = List<Image>()
  for id in Set.of(ids) { images.push(collector.add_image(id)) }
  used = collector.plan.frames_in_sets()
  named = collector.finder.preferred.named
  unlisted_at_end = recheck.confirm(collector.plan, collector.finder.log)
  Collection {
    doubtful_images: calibration_frames_among(images, collector.plan)
      .filter(id => not named.has(id)),
    images,
    tally: collector.store.tally(used),
    unused: named.keys().filter(id => not used.has(id)),
    unlisted_kinds: collector.finder.unlisted_kinds().union(unlisted_at_end),
    plan: take collector.plan,
  }
}

// Returns the images that are of a kind that calibrates others.
fn calibration_frames_among(images: [Image], plan: Plan) -> List<Id> {
  images.filter_map(image => {
    :planned(id) = image else return none
    if plan.rules.asks_for(plan.entry(id).frame.value) { id } else { none }
  })
}

fn Collector.add_image(edit self, id: Id) -> Image {
  claim if succeeds { id_of(result) == id }

  image = @finder.exposure(id) else return :not_found(id)
  if @plan.rules.needs_of(image.value) is none { return :no_rules(image) }
  @add(image)
  :planned(id)
}

// The recursion ends, since no kind needs itself.
fn Collector.add(edit self, target: Frozen<Frame>) {
  claim identical(@plan.rules, old @plan.rules)

  if @plan.entries.has(target.id) { return }

  var sets = List<FrameSet>()
  needs = copy @plan.rules.needs_of(target.value) else panic("every kind that's needed has rules")
  for done, need in needs {
    invariant plans.are_for(sets, target, needs[..done])
    invariant follows(self, old self)
    invariant every set in sets { identical(set.preferred, @finder.preferred) }
    invariant every set in sets {
      is_stored(set, @store) and is_best(set, @finder.listings, @store)
    }

    set = @stored_set(target, need)
    for frame in set.frames {
      invariant follows(self, old self)
      invariant is_stored(set, @store) and is_best(set, @finder.listings, @store)
      invariant every earlier in sets {
        is_stored(earlier, @store) and is_best(earlier, @finder.listings, @store)
      }

      @add(frame)
    }

    sets.push(set)
  }

  // allow(slow-guard): it only looks once more at each frame that was just added.
  @plan.add(target, sets)
}

// Returns a set whose frames are all in the store. After a loss, the set is chosen again.
fn Collector.stored_set(edit self, target: Frozen<Frame>, need: Need) -> FrameSet {
  claim if succeeds {
    identical(result.target, target)
      and identical(result.need, need)
      and identical(result.preferred, @finder.preferred)
  }

  claim if succeeds {
    is_stored(result, @store) and is_best(result, @finder.listings, @store)
  }

  loop {
    set = @finder.best_set(target, need, id => @store.is_lost(id))
    @store.keep(set.frames)
    if not set.frames.any(frame => @store.is_lost(frame.id)) { return set }
  }
}
