book=eyJ0aXRsZSI6IkJlbGxzICYgPGI-V2hpc3RsZXM8L2I-ICMxPyAxMDAlIMOpIiwicGFnZXMiOlt7ImZyZXNoIjpbInRoZSIsInNpbHZlciIsImdsYXNzIiwicmluZ3MiXSwiZ29hbCI6eyJ0b19zYXZlIjpbInNpbHZlciJdLCJ0b19sb3NlIjpbImdsYXNzIl19LCJub3RlIjoiXCJEaW5nXCJcblxcIC8gXHRcdTAwMDHwn5SUIn0seyJmcmVzaCI6WyJjbGVhciIsIndhcm0iXSwiZ29hbCI6eyJ0b19zYXZlIjpbInNpbHZlciJdLCJ0b19sb3NlIjpbIndhcm0iXX0sIm5vdGUiOiIifSx7ImZyZXNoIjpbImNvbGQiXSwiZ29hbCI6eyJ0b19zYXZlIjpbImNsZWFyIiwic2lsdmVyIl0sInRvX2xvc2UiOlsiY29sZCJdfSwibm90ZSI6IiJ9XX0
private-a0287ceaac4214fdcc2b6a55f7c6bf40ef92581c4359b26a8ba03ce30dfb5726
