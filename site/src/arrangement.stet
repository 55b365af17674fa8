// A mast together with the way that its cost is shared, which is all that decides the bills.
import json { Json }
import ./billing { Billing }
import ./blend { Blend }
import ./mast { Mast }

pub data Arrangement { mast: Mast, blend: Blend }
pub Arrangement is Json

pub fn Arrangement.billing(self) -> Billing { billing.bill(@mast, @blend) }
