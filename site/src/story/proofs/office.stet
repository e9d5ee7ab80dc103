// Why every circle is announced: until it has been, a job to announce it is on the agenda.
part of office

spec fn will_announce(job: Job, circle: Message, plots: [Plot]) -> Bool {
  job.cue is :outsider(:postmaster)
    and job.task is :follow(:report(_, news))
    and is_about(circle, job.thread, job.due, news, plots)
}

spec fn no_circle_is_forgotten(messages: [Message], agenda: [Job], plots: [Plot]) -> Bool {
  every circle in messages {
    circle.fate != :circled
      or (any message in messages { announces(message, circle, plots) })
      or (any job in agenda { will_announce(job, circle, plots) })
  }
}

// No mail or job is dropped, and each new circle has a job to announce it.
spec fn keeps_up(before: Office, after: Office) -> Bool {
  after.plots == before.plots
    and after.post.messages.starts_with(before.post.messages)
    and after.agenda.starts_with(before.agenda)
    and every id in before.post.messages.size..after.post.messages.size {
      circle = after.post.messages[id]
      circle.fate != :circled or any job in after.agenda { will_announce(job, circle, after.plots) }
    }
}
