// What an onlooker sees of a run.
import ./house { Account }
import ./messages { Reply, Request, Subscriber }
import ./outbox { Update }
import ./scenario { Scenario }

pub type Node = house | publisher(Int)

// How far a node had got with the effects of a step when it crashed.
pub type CrashPoint = before_acting | after_saving | after_sending | after_acting

pub type Message = request(Request) | reply(Reply)

pub type Event =
  | publisher_saved(Subscriber, Update)
  | house_saved(Request, Account)
  | save_dropped(Node, Subscriber)  // The disk lied about the save that was just reported.
  | sent(Message)
  | lost(Message)
  | repeated(Message)
  | delayed(Message, Duration)
  | received(Message)
  | missed(Message)  // It reached a node that was down.
  | crashed(Node, CrashPoint)
  | restarted(Node)

pub fn Message.subscriber(self) -> Subscriber {
  match self {
    :request(request) => request.subscriber
    :reply(reply) => reply.subscriber
  }
}

pub fn Message.sender(self, scenario: Scenario) -> Node {
  if self is :reply(_) { :house } else { :publisher(scenario.publisher_of(@subscriber())) }
}

pub fn Message.receiver(self, scenario: Scenario) -> Node {
  if self is :request(_) { :house } else { :publisher(scenario.publisher_of(@subscriber())) }
}

// Returns none if the event is about a whole node.
pub fn Event.subscriber(self) -> Subscriber? {
  match self {
    :publisher_saved(subscriber, _) | :save_dropped(_, subscriber) => subscriber
    :house_saved(request, _) => request.subscriber
    :sent(message) | :received(message) | :missed(message) => message.subscriber()
    :lost(message) | :repeated(message) | :delayed(message, _) => message.subscriber()
    :crashed(_, _) | :restarted(_) => none
  }
}

// Whether the event is about this subscriber, or about a node that their changes go through.
pub fn Event.concerns(self, scenario: Scenario, subscriber: Subscriber) -> Bool {
  if self is :crashed(node, _) | :restarted(node) {
    return node is :house or node == :publisher(scenario.publisher_of(subscriber))
  }

  @subscriber() == subscriber
}
