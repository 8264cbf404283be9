Ä¯.DkeptÉAtC201éGyH