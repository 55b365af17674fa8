// Everything that the owner has entered, as one value that's saved and can be undone.
import json { Json }
import ./arrangement { Arrangement }

pub data Workbook { current: Arrangement }
pub Workbook is Json
