// Reads the settings for sending mail.
import settings
import smtp
import server/config
import server/mail

pub type Mailer { pub readonly relay: mail.Relay, pub readonly sender: smtp.Address }

pub fn from_settings() -> Mailer {
  sender = settings.parsed("MAIL_FROM", smtp.Address.parse, "an email address")
    else fail config.invalid("MAIL_FROM", "it isn't set")

  Mailer { relay: relay_from_settings(), sender }
}

// Only a relay on this machine that needs no login is used without TLS.
fn relay_from_settings() -> mail.Relay {
  if settings.has("SMTP_LOGIN") { return mail.relay("SMTP").with_login_from_env("SMTP_LOGIN") }
  mail.relay_plain("SMTP") catch _ { mail.relay("SMTP") }
}
