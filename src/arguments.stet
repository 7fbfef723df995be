// The command line. The comments beside its fields and cases are what --help prints.
import cli
import time
import ./agreement { Agreement, Stake }
import ./boat { Dated }
import ./book { Action }
import ./split { Coin }
import ./units { Name, Portion }

// Shares out each fishing trip's money, and prints a sheet to read aloud.
pub data Arguments {
  book: cli.File?,  // the cooperative's book (catch.book unless given)
  dry_run: Bool,    // print the sheet, but save nothing
  command: Command,
}

pub Arguments is cli.Cli { command as "COMMAND" }

pub type Command =
  | agree(boat: Name, Agree)  // start a boat, or give it a new agreement

pub data Agree {
  net: Stake,  // what the net earns: a portion (1/3, 20%) or parts (2parts)
  engine: Stake,  // what the engine earns
  canoe: Stake,  // what the canoe earns
  recovery: Portion,  // the most that old losses take of a trip's cash above its costs
  fuel: Portion = units.everything,  // how much of the fuel the catch pays for
  food: Portion = units.everything,  // how much of the food the catch pays for
  coin: Coin = 1,  // shares are rounded down to a multiple of this
  date: time.Date?,  // the first day that it applies (today unless given)
}

pub Agree is cli.Cli {
  net as "--net STAKE",
  engine as "--engine STAKE",
  canoe as "--canoe STAKE",
  recovery as "--recovery PORTION",
  fuel as "--fuel PORTION",
  food as "--food PORTION",
  coin as "--coin FRANCS"
}

pub fn Agree.action(self, date: time.Date) -> Action {
  agreement = Agreement {
    fuel: @fuel,
    food: @food,
    recovery: @recovery,
    net: @net,
    engine: @engine,
    canoe: @canoe,
    coin: @coin,
  }

  :agreement(Dated { date, agreement })
}
