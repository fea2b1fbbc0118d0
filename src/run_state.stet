// A run as it's saved, and the rules for changing it. Nothing here touches the database.
import json { Json }
import sql { Row }

pub type Status = open | closed
pub Status is Json
pub Status is Row
