# Talking book player refills

An HTTP service that keeps blind readers' home players stocked from their wish lists.
