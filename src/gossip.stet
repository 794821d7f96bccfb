// The evening's news. The player hears what each collector talked about, but not what they said.
import ./collectors { Collector }
import ./deal { Meeting }
import ./game { Chat }
import ./page { Page }
import ./sticker { Feature }

pub fn report(edit page: Page, meetings: [Meeting], chats: [Chat]) {
  for meeting in meetings { page.item("", news_of(meeting, chats)) }
}

fn news_of(meeting: Meeting, chats: [Chat]) -> Text {
  host = meeting.host.first_name
  guest = meeting.guest.first_name
  host_topic = last_topic(meeting.host, chats).name
  guest_topic = last_topic(meeting.guest, chats).name
  if host_topic == guest_topic {
    "{host} has {guest} over. They both talk about the {host_topic}."
  } else {
    "{host} has {guest} over. {host} talks about the {host_topic}, and {guest} the {guest_topic}."
  }
}

fn last_topic(speaker: Collector, chats: [Chat]) -> Feature {
  latest =
    chats.last_where(chat => chat.speaker == speaker) else panic("both people speak at a meeting")
  latest.topic
}
