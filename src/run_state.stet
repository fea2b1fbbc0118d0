// A run as it's saved, and the rules for changing it. Nothing here touches the database.
import error
import json { Json }
import sql { Row }

pub type Status = open | closed
pub Status is Json
pub Status is Row

pub data Heading { status: Status = :open }
pub Heading is Row

pub data Run { heading: Heading = Heading {} }

// Every saved change goes through here, so these claims are proved for each `change` in the
// program.
pub fn Run.revise<T: Owned>(edit self, change: pure fn(edit Run) -> T fails error.Error) -> T {
  // A closed run is final.
  claim if succeeds and (old self).heading.status == :closed { self == old self }

  change(edit self)
}

pub fn Run.close(edit self) { @heading.status = :closed }
