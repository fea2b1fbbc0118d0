// A run as it's saved, and the rules for changing it. Nothing here touches the database.
import error
import json { Json }
import sql { Row }
import ./ledger { NewTransfer, Pallets }

pub type Status = open | closed
pub Status is Json
pub Status is Row

pub data Heading { status: Status = :open }
pub Heading is Row

// A movement's row, which has no names. It's confirmed once it has the id of the transfer that
// records it.
pub data StoredMovement { from_id: Int, to_id: Int, pallets: Pallets, transfer_id: Int? = none }
pub StoredMovement is Row

// The movements are keyed by their steps.
pub data Run { heading: Heading = Heading {}, movements: Map<Int, StoredMovement> = Map() }

// What a manager reports of a truck. Only a short delivery needs its `pallets`.
pub type Delivered = Int where it >= 1
pub data Delivery { pallets: Delivered? = none, exchanged_at: Moment? = none }
pub Delivery is Json

spec fn Run.awaits(self, step: Int) -> Bool {
  @heading.status == :open
    and @movements.get(step) is some(movement)
    and movement.transfer_id is none
}

// Every saved change goes through here, so these claims are proved for each `change` in the
// program.
pub fn Run.revise(edit self, change: pure fn(edit Run) fails error.Error) {
  // No movement is added, removed or altered, and a confirmation is never replaced or undone.
  claim every step: Int { @movements.has(step) == (old @movements).has(step) }
  claim every step: Int {
    if (old @movements).get(step) is some(before) and @movements.get(step) is some(after) {
      after.from_id == before.from_id
        and after.to_id == before.to_id
        and after.pallets == before.pallets
        and (before.transfer_id is none or after.transfer_id == before.transfer_id)
    }
  }

  // A closed run is final.
  claim if succeeds and (old self).heading.status == :closed { self == old self }

  change(edit self)
}

pub fn Run.close(edit self) { @heading.status = :closed }

// Returns the transfer that would record a movement.
pub fn Run.transfer_for(self, step: Int, delivery: Delivery) -> NewTransfer {
  claim succeeds
    == (@awaits(step)
      and (delivery.pallets is none or (delivery.pallets else 0) <= @movements[step].pallets))
  claim if succeeds {
    @movements.get(step) is some(movement)
      and result.from_id == movement.from_id
      and result.to_id == movement.to_id
      and result.pallets == (delivery.pallets else movement.pallets)
      and result.exchanged_at == delivery.exchanged_at
  }

  movement = @unconfirmed(step)
  pallets: Int = delivery.pallets else movement.pallets
  if pallets > movement.pallets {
    fail error.conflict("that's more pallets than the movement has", code: "more_than_planned")
  }

  NewTransfer {
    from_id: movement.from_id,
    to_id: movement.to_id,
    pallets,
    exchanged_at: delivery.exchanged_at,
  }
}

// Notes that a movement has been recorded, and closes the run if it was the last.
pub fn Run.confirm(edit self, step: Int, transfer_id: Int) {
  claim succeeds == (old self).awaits(step)
  claim if succeeds { @movements.get(step)?.transfer_id == transfer_id }
  claim every other: Int {
    other == step or @movements.get(other) == (old @movements).get(other)
  }

  claim if succeeds {
    (@heading.status == :closed)
      == every _, movement in @movements { movement.transfer_id is not none }
  }

  @movements[step] = StoredMovement { ..@unconfirmed(step), transfer_id }
  if @movements.all((_, movement) => movement.transfer_id is not none) { @close() }
}

fn Run.unconfirmed(self, step: Int) -> StoredMovement {
  movement = @movements.get(step) else fail error.not_found()
  if movement.transfer_id is not none {
    fail error.conflict("that movement has already been confirmed", code: "already_confirmed")
  }

  @heading.status.check_open()
  movement
}

pub fn Status.check_open(self) {
  if self == :closed { fail error.conflict("the run is closed", code: "run_closed") }
}
