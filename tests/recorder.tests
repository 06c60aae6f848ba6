// A wire that keeps all that happened on it.

import probefinder { Presence, Wire }
import probefinder/simulator { Silo }

// A reset, and for each slot after it, the level that was sent and the level that the wire had.
pub data Exchange { presence: Presence, sent: List<Bool> = [], levels: List<Bool> = [] }

pub data Recorder { silo: Silo, exchanges: List<Exchange> = [] }

pub Recorder is Wire {
  fn reset(edit self) -> Presence {
    presence = with Wire = edit @silo { Wire.reset() }
    @exchanges.push(Exchange { presence })
    presence
  }

  fn slot(edit self, sent: Bool) -> Bool {
    level = with Wire = edit @silo { Wire.slot(sent) }
    edit exchange = @exchanges[@exchanges.size - 1]
    exchange.sent.push(sent)
    exchange.levels.push(level)
    level
  }
}
