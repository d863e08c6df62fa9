// Sees that only one tab plays. Tabs talk directly, since storage may be refusing them.
import browser
import json { Json }
import ./coming_back
import ./keeping
import ./locker
import ./rules/slot { Slip }
import ./stored

// A tab that stops hands over what isn't kept.
type Message = taking_over | handing_over(Map<Text, Slip>)
Message is Json

var channel: BroadcastChannel? = none

task open_the_page {
  opened = BroadcastChannel("the family")
  opened.on_message(
    event => hear(json.try_decode<Message>(event.data?.as_text() else "") else return)
  )
  @channel = opened
  bring_them_here()
  await until false
}

pub action bring_them_here() {
  skip if running

  coming_back.wait_for_them()
  tell(:taking_over)

  // What this tab couldn't store is the newest only if no other tab has gone on from it.
  if not locker.unkept().is_empty() { await sleep(500ms) }
  keeping.sync(is_arriving: true)
}

fn tell(message: Message) {
  if @channel is some(channel) { channel.post_message(json.encode(message)) }
}

fn hear(message: Message) {
  if coming_back.whereabouts == :in_another_tab { return }
  match message {
    :taking_over => {
      bring_them_here.stop()
      coming_back.let_them_go()
      keeping.stop_trying()
      if not locker.unkept().is_empty() { tell(:handing_over(locker.unkept())) }
    }
    :handing_over(unkept) => {
      locker.adopt(unkept, stored.is_readable)
      if not bring_them_here.running { keeping.sync(is_arriving: true) }
    }
  }
}
