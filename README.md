# nmr
A library for C programs that corrects a proton magnetic resonance spectrum and integrates it.
