// Mails a link to choose a password, to someone who's invited or has forgotten theirs.
import calls
import logging
import tasks
import server/jobs { Queue }
import server/mail
import server/members
import server/password_reset
import server/rules
import server/store
import ./mail_settings { Mailer }
import ./state

// Keeps someone from waiting for a mail that can't come.
pub fn check_can_send() {
  _ = read_settings() catch _ { fail calls.forbidden("This site can't send email yet.") }
}

fn read_settings() -> (Mailer, Href) { (mail_settings.mailer(), mail_settings.site_url()) }

// Sends the links to choose a password until the server stops.
pub fn send_links<D: members.Database>(database: D) {
  (mailer, site_url) = read_settings() catch e {
    logging.warn("nobody can join, be invited or reset a password, since mail can't be sent: {e}")
    return
  }

  with mail.Transport = mailer.relay {
    password_reset.mail_codes(
      mailer.sender.as_str(),
      database,
      code => link_text(site_url, code, "an hour"),
      subject: "Reset your password",
      invitation_text: code => link_text(site_url, code, "a week of being invited"),
      invitation_subject: "You're invited",
    )
  }
}

// `mail_codes` gives up on a link after three days, and has no setting for that. So until the
// server stops, this has it try again.
pub fn retry_links() {
  while tasks.sleep(1h) is :woke { retry_held_up_links() }
}

// A link that the relay refuses is given up at its first try, and is left that way.
fn retry_held_up_links() {
  stuck = store.read_state(
    state.database.jobs(),
    all => all.stuck(members.ResetMails {}, most: Int.max_value()),
  )
  oldest = Clock.now() - mail_settings.longest_delay
  held_up = stuck.filter(job => job.is_given_up and job.earlier_tries > 1 and oldest < job.added_at)
  if held_up.is_empty() { return }
  state.database.change(rules.no_caller(), (_, tx) => {
    for job in held_up { members.ResetMails {}.retry_now_for(edit tx, job.value) }
  })
}

// A browser doesn't send what follows the # to any server, so the code stays out of access logs.
fn link_text(site_url: Href, code: Str, limit: Str) -> Text {
  link: Href = "{site_url}/reset#{code}"
  "{link}\n\nTo choose a password, open that link within {limit}. "
    + "If you didn't expect this email, ignore it.\n"
}
