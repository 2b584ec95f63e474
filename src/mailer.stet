// The mail that shows that an address is someone's.
import settings
import smtp
import server/config
import server/email_codes
import server/jobs
import server/mail
import server/password_reset
import ./database

pub type Mailer { relay: mail.Relay, sender: smtp.Address }

pub fn Mailer.from_settings() -> Mailer {
  sender = smtp.Address.parse(Env.get("MAIL_FROM") else "")
    else fail config.invalid("MAIL_FROM", "it has to be the sender's email address")
  Mailer { relay: relay_from_settings(), sender }
}

fn relay_from_settings() -> mail.Relay {
  relay = mail.relay("SMTP")
  if settings.has("SMTP_LOGIN") { relay.with_login_from_env("SMTP_LOGIN") } else { relay }
}

// Runs until the server stops.
pub fn Mailer.send_sign_up_codes(self) {
  email_codes.send_codes(database.accounts, (address, code) => {
    message = smtp.Mail {
      sender: smtp.Mailbox { name: "", address: @sender },
      to: [smtp.Mailbox { name: "", address }],
      subject: "Confirm your address for the workshop",
      text: "{code}\n\nSign up with that code within an hour. If you didn't ask for it, ignore it.\n",
    }

    jobs.require_sent(mail.try_send_smtp(@relay, "", message))
  })
}

// Runs until the server stops.
pub fn Mailer.send_reset_codes(self) {
  with mail.Transport = @relay {
    password_reset.mail_codes(@sender.as_str(), database.accounts, code => {
      "{code}\n\nChoose a new password with that code within an hour. If you didn't ask for it, ignore it.\n"
    })
  }
}
