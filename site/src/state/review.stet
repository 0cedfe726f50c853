// The contract that's open.
import ../rules/contract { Contract }
import ../rules/redline { Redline }

pub data Opened { name: Text = "", contract: Contract = Contract {} }

pub var opened = Opened {}

pub live is_open = not @opened.contract.changes.is_empty()

pub fn open(name: Str, redline: Redline) { @opened = Opened { name, contract: Contract(redline) } }
