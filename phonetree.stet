// Decides who should call or visit whom after a storm.
