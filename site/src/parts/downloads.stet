// Hands staff a register's text as a file, whether or not it can be read.
import browser
import time { Date }
import ../calendar

pub fn download(text: Str) {
  Files.download(File([text], "supplier-register-{Date.from_day_number(calendar.today)}.json"))
}
