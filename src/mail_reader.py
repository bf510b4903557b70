"""The Python side of mail_reader.stet. Each file that it needs is listed in requirements.txt."""
import email

from addresses import reply_to_of, sender_of
from headers import decode_header, decode_unflagged, raw_header
from mailboxes import message_sources
from parts import texts_of
from stet import Mail, Unread, Unreadable


def read(path):
    try:
        return [decode_mail(source) for source in message_sources(path)]
    except OSError as error:
        raise Unreadable((error.strerror or str(error)).lower())


def decode_mail(source):
    address = name = date = subject = reply_address = reply_name = ""
    texts, unread = [], []
    # Anyone can send mail, so a message that breaks a parser mustn't stop the rest from being read.
    try:
        message = email.message_from_bytes(source)
        name, address = sender_of(message)
        reply_name, reply_address = reply_to_of(message)
        date = decode_unflagged(raw_header(message, "date"))
        subject = decode_header(raw_header(message, "subject"), unread)
        texts = [unescaped(text) for text in texts_of(message, unread)]
    except Exception as error:
        unread.append(Unread.damage(f"it couldn't be decoded ({type(error).__name__})"))
    return Mail(address, name, date, subject, texts, unread, reply_address, reply_name)


def unescaped(text):
    """Removes an mbox's mark before "From", which decoding can leave in the middle of a line.

    That has to wait until after decoding, since in the source it may be the end of an HTML tag.
    """
    return text.replace(" >From ", " From ")
