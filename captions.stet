// Turns a speech recognizer's changing guesses into caption lines that hold still.

pub module

import ./core/screen
import ./core/settings
import ./core/words

pub type Delay = settings.Delay

pub type ReadingTime = settings.ReadingTime

pub type LineCount = settings.LineCount

pub type Width = words.Width

pub type Settings = settings.Settings
pub type Word = words.Word
pub type Status = words.Status
pub type ShownWord = words.ShownWord
pub type Line = screen.Line
