// Works out who owes what on a shared food order.
//
// These are the functions that the package in go/ calls. Each takes a request and returns a reply,
// both in JSON, so that the two sides share no memory layout.

import json { Json }

import ./src/concession { Concession }
import ./src/delivery { Delivered }
import ./src/order { Order }
import ./src/refusal { Reason, Refusal }
import ./src/settlement { Charge, Settlement }
import ./src/statement { Statement }

data CheckoutRequest is Json { order: Order }

data SettleRequest is Json {
  order: Order,
  delivered: List<Delivered> = [],
  charges: List<Charge> = [],
  concessions: List<Concession> = [],
}

type Reply = statement(Statement) | settlement(Settlement) | refusal(Explained)
Reply is Json

data Explained { reason: Reason, subject: Text, message: Text }

// Replies with {"statement": …} or {"refusal": …}.
export fn checkout(request: [u8]) -> Text {
  answer(() => :statement(statement.checkout(json.decode_strict<CheckoutRequest>(request).order)))
}

// Replies with {"settlement": …} or {"refusal": …}.
export fn settle(request: [u8]) -> Text {
  answer(() => {
    SettleRequest { order, delivered, charges, concessions } =
      json.decode_strict<SettleRequest>(request)
    :settlement(settlement.settle(order, delivered, charges, concessions))
  })
}

fn answer(work: fn() -> Reply fails json.Error | Refusal) -> Text {
  reply = work() catch e {
    Reply.refusal(match e {
      json.Error(error) => Explained {
        reason: :invalid_value,
        subject: error.path,
        message: "{error}",
      }
      Refusal(refused) => Explained {
        reason: refused.reason,
        subject: refused.subject,
        message: "{refused}",
      }
    })
  }

  json.encode(reply)
}
