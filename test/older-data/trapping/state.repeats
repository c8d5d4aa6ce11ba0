Š¼.‰¦0åT§É÷“®x‘Fè=ë7¾ê†1ÄkÝD.ð