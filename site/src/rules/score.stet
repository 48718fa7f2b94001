// How many of a valley's villages have their wish. The browser keeps the best one for each valley.
import json { Json }

pub data Score { wishes_granted: Int, villages: Int }
Score is Json

pub fn Score.grants_every_wish(self) -> Bool { @wishes_granted == @villages }
