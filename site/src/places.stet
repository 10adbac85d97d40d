// The player's place in every book, as the browser keeps it.
import storage
import ./attempt { Play }
import ./game
import ./notices
import ./rules/book { Book, Progress }
import ./rules/press { print_edition }
import ./saved { Saved }

live slot = storage.slot("adjective-eater", Saved {}, on.outside_change: game.catch_up())
live damage = notices.damage_report("saved places", @slot.is_unreadable)

pub live saved = @slot.value

// The number is a value of its own, so that a move doesn't print the edition again.
live edition_number = @slot.value.edition
pub live newest_edition = print_edition(@edition_number)

pub fn read_again() { @slot.read_again() }

pub fn set_open_book(id: Text) { @slot.change(it => it.open_book = copy id) }

pub fn record(progress: Progress, play: Play) { @slot.change(it => it.record(progress, play)) }

pub fn keep(progress: Progress) { @slot.change(it => it.keep(progress)) }

pub fn move_on_from(book: Book) { @slot.change(it => it.move_on_from(book)) }

pub fn rub_out(book: Book) { @slot.change(it => it.rub_out(book)) }

pub fn discard(id: Text) { @slot.change(it => it.discard(id)) }
