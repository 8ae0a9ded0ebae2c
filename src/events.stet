// What an onlooker sees of a run.
import ./house { Account }
import ./messages { Reply, Request, Subscriber }
import ./outbox { Update }

pub type Message = request(Request) | reply(Reply)

pub type Event =
  | publisher_saved(Subscriber, Update)
  | house_saved(Request, Account)
  | sent(Message)
  | lost(Message)
  | repeated(Message)
  | delayed(Message, Duration)
  | received(Message)

pub fn Message.subscriber(self) -> Subscriber {
  match self {
    :request(request) => request.subscriber
    :reply(reply) => reply.subscriber
  }
}

pub fn Event.subscriber(self) -> Subscriber {
  match self {
    :publisher_saved(subscriber, _) => subscriber
    :house_saved(request, _) => request.subscriber
    :sent(message)
      | :lost(message)
      | :repeated(message)
      | :delayed(message, _)
      | :received(message) => message.subscriber()
  }
}
